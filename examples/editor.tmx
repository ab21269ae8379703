<?xml version="1.0" encoding="UTF-8"?>
<tmx version="1.4">
  <header creationtool="by hand" creationtoolversion="1" segtype="sentence" o-tmf="none"
          adminlang="en" srclang="en" datatype="html"/>
  <body>
    <tu tuid="reordered">
      <tuv xml:lang="en"><seg>Open the <bpt i="1" x="1">&lt;b></bpt>red<ept i="1">&lt;/b></ept> <bpt i="2" x="2">&lt;i></bpt>folder<ept i="2">&lt;/i></ept>.</seg></tuv>
      <tuv xml:lang="fr"><seg>Ouvrez le <bpt i="1" x="2">&lt;i></bpt>dossier<ept i="1">&lt;/i></ept> <bpt i="2" x="1">&lt;b></bpt>rouge<ept i="2">&lt;/b></ept>.</seg></tuv>
      <tuv xml:lang="ja"><seg><bpt i="1" x="1">&lt;b></bpt>赤い<ept i="1">&lt;/b></ept><bpt i="2" x="2">&lt;i></bpt>フォルダー<ept i="2">&lt;/i></ept>を開いてください。</seg></tuv>
    </tu>
    <tu tuid="untranslated">
      <note>Not in French yet.</note>
      <tuv xml:lang="en"><seg>Save &amp; close</seg></tuv>
      <tuv xml:lang="ja"><seg>保存して閉じる</seg></tuv>
    </tu>
    <tu tuid="overlapping">
      <tuv xml:lang="fr"><seg><bpt i="7" x="1">\b </bpt>Gras, <bpt i="8" x="2">\i </bpt>les deux,<ept i="7">\b0 </ept> italique<ept i="8">\i0 </ept></seg></tuv>
      <tuv xml:lang="en"><seg><bpt i="1" x="1">\b </bpt>Bold, <bpt i="2" x="2">\i </bpt>both,<ept i="1">\b0 </ept> italic<ept i="2">\i0 </ept></seg></tuv>
    </tu>
    <tu>
      <tuv xml:lang="en"><seg>  Files left:  <ph x="1">%d</ph>
Keep going? </seg></tuv>
      <tuv xml:lang="fr"><seg>  Fichiers restants&#160;:  <ph x="1">%d</ph>
Continuer&#160;? </seg></tuv>
    </tu>
  </body>
</tmx>
