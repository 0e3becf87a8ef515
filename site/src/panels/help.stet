// How to play.
import widgets/shortcuts
import ../keys
import ../scene/block { Block, Material }
import ./sheet { Sheet }

pub view Help(on.close) {
  <Sheet title="How to land a kingdom" on.close={on.close()}>
    <div class="pages">
      <Example/>
      <div class="rules">
        <p>"After centuries aloft, the kingdom needs legs to stand on, and a leg is a word."</p>
        <ol>
          <li>
            <strong>"Choose the spot. "</strong>
            "Drag the kingdom sideways to pair its letters with other spires, and up or down to "
            "change the gaps. A move returns your letters to the hold."
          </li>
          <li>
            <strong>"Fill the gaps. "</strong>
            "Type, tap or drag letters from the hold. Each can be used once. A leg must fill its "
            "gap exactly, and read downward as a word."
          </li>
          <li>
            <strong>"Land. "</strong>
            "The kingdom stands only with a word on each side of the crown. A leg straight under "
            "the crown counts for neither side."
          </li>
        </ol>
        <p>
          "Standing earns one star. You earn two if just one column of hanging letters isn't a "
          "word, and three if they all are. Every landscape has a three-star landing that fits its "
          "clue, but any built-in word will do."
        </p>
        <p>
          <strong>"Convoys. "</strong>
          "A convoy is three kingdoms with one hold, so a letter spent in one is missed in the "
          "others. Switch among them with their buttons, or with 1, 2 and 3. Each lands by itself, "
          "and one that stands keeps its letters until you take it off. When all three stand at "
          "once, the convoy earns their stars added together, out of nine."
        </p>
        <p>"The word list comes from Vim's English spelling dictionary, with a few changes."</p>
      </div>
      <shortcuts.Sheet commands={keys.convoy_commands}/>
    </div>
  </Sheet>
}

view Example() {
  <svg
    viewBox="0 0 125 242"
    role="img"
    aria-label="CA hangs, ST fills the gap, and LE is the spire"
  >
    <Part letters="CA" material={:brass} y={0} label="hanging"/>
    <Part letters="ST" material={:ivory} y={80} label="from the hold"/>
    <Part letters="LE" material={:stone} y={160} label="the spire"/>
  </svg>
}

view Part(letters: Str, material: Material, y: Int, label: Str) {
  for row, letter in letters.bytes key row {
    <Block letter={letter} material={material} x={0} y={y + row * 40}/>
  }

  <path d="M42 {y + 5} h4 v70 h-4"/>
  <text x="51" y={y + 44}>{label}</text>
}
