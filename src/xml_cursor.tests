// Returns whether the token is found, and whether the text is said to end in it.
fn look_for(token: Str, text: Str) -> (Bool, Bool) {
  var cursor = Cursor(text)
  is_found = cursor.eat(token)
  (is_found, cursor.ends_in_token)
}

test look_for {
  "<!--", "<!--" => (true, false)
  "<!--", "<!-"  => (false, true)
  "<!--", "<"    => (false, true)
  "<!--", "<!D"  => (false, false)
  "<!--", "<!-x" => (false, false)
  "<!--", ""     => (false, false)
}
