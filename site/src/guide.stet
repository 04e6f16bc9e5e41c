// How to play. It's beside the island until a bird is selected, and in a dialog at any time.
import widgets/dialog
import widgets/shortcuts
import ./albatross { Albatross }
import ./borders { ElopementSign, GlanceSign }
import ./dance { Dance }
import ./progress { Progress }
import ./token { InlineToken, Token }
import ./toolbar

pub view Guide() {
  <p>
    "Pair every bird with a neighbor, and fill in every blank, so that each glance fits and nobody would elope."
  </p>
  <ul class="dances">
    for dance in Dance.all {
      <li class="dance-{dance.name}">
        <svg viewBox="-66 -92 132 100" aria-hidden="true">
          <circle cy="-41" r="47"/><Albatross dance={dance}/>
        </svg>
        <span><InlineToken dance={dance}/>" {dance.label}"</span>
      </li>
    }
  </ul>
  <Rule
    lead="Rankings."
    text="Under each bird are the dances it admires, favorite first. Click a blank to fill it."
  >
    <g transform="translate(-14 0)"><Token dance={:bow}/></g>
    <g transform="translate(14 0)"><Token dance={none}/></g>
  </Rule>
  <Rule
    lead="Couples."
    text="Drag a bird to a neighbor, or click between them. A small heart marks the partner’s dance in a ranking."
  >
    <path class="love" d={borders.heart}/>
  </Rule>
  <Rule
    lead="Elopements."
    text="Two neighbors elope if each ranks the other’s dance above its partner’s. The same dance is no temptation."
  >
    <ElopementSign bearing={0.0}/>
  </Rule>
  <Rule
    lead="Glances."
    text="An eye points from an admirer to a neighbor. In the answer, the admirer prefers that neighbor’s dance to its partner’s, but the neighbor prefers its own partner’s to the admirer’s. Not every glance is shown."
  >
    <GlanceSign bearing={0.0}/>
  </Rule>
}

view Rule(lead: Str, text: Str, children: view()) {
  <div class="rule">
    <svg viewBox="-31 -19 62 38" aria-hidden="true">children()</svg>
    <p><strong>{lead}</strong>" {text}"</p>
  </div>
}

pub view Help(on.close) {
  <dialog.Dialog aria-label="How to play" on.close={on.close()}>
    <div class="stack">
      <div class="row">
        <h2>"How to play"</h2><button class="end" on.click={on.close()}>"Back to the birds"</button>
      </div>
      <Guide/>
      <p>
        "Each colony has just one answer, and you never have to guess. Right-click between two birds to rule them out."
      </p>
      <p>
        <strong>"Nudges."</strong>
        " The first says how many of your marks are wrong. Ask again, and it lights a bird and says what a hint would do there, but leaves the doing to you."
      </p>
      <p>
        <strong>"Stars."</strong>
        " A colony that you settle earns a ♥. Settle it before any nudge or hint, and it earns a ★ too, for good. Starting over doesn’t take help back. Red flags and these rules aren’t help."
      </p>
      <Progress on.loaded={on.close()}/>
      <h3>"Keys"</h3>
      <p>
        "On the island, the arrow keys choose a bird, 1 to 4 fill its blanks, and Enter goes to its card."
      </p>
      <shortcuts.Sheet commands={toolbar.commands}/>
    </div>
  </dialog.Dialog>
}
