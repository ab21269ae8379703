fn printed(label: Label) -> Text { label.printed() }

test printed {
  :linked("12")        => "12"
  :unlinked(:left, 3)  => "L#3"
  :unlinked(:right, 3) => "R#3"
  :unknown             => "?"
  :linked("L#3")       => "L%233"
  :linked("?")         => "%3F"
  :linked("%3F")       => "%253F"
  :linked(`\n 1/…`)    => "%5Cn%201%2F%E2%80%A6"
}
