// The plan, as a sheet that lists every limb that has sprouted or has a cut.
import fields
import icons { Icon }
import extra/data_table { Query }
import widgets/dialog
import ../double_click
import ../layout
import ../rules/forester
import ../session
import ./cuts

data Entry { which: Size }
Entry is fields.Fields

live entries = {
  sprouted = session.standing.limbs.size
  waiting = session.plan.cuts.keys().filter(which => which >= sprouted).sorted()
  List.filled_by(sprouted, which => Entry { which }) + waiting.map(which => Entry { which })
}

live foresters_plan = forester.plan_for(session.seed)

live columns = [
  data_table.column("limb", "Limb", cell_class: "wrap", has_data: false),
  data_table.column("mine", "My year", has_data: false),
  data_table.column("his", "Forester", has_data: false),
]

pub view Planner() {
  // No tree has this many limbs, so they're all on one page.
  live table = data_table.table(@entries, it => "{it.which}", @columns, Query { page_size: 100 })

  <dialog.Sheet
    side={if layout.is_narrow { :bottom } else { :left }}
    class="plan"
    aria-label="The plan"
    on.close={session.close_plan()}
    on.keydown={cuts.hear_undo(event)}
    on.pointerup={double_click.begin(event)}
  >
    <header>
      <h2 tabindex="-1" autofocus>
        "The plan " <small>{session.plan.cuts.size.with_noun("cut", "cuts")}</small>
      </h2>
      <button class="ghost icon" aria-label="Close" on.click={session.close_plan()}>
        <Icon name={icons.x}/>
      </button>
    </header>
    <p class="worth">"Worth " <b>"£{session.worth.with_commas()}"</b> " in year {session.year}"</p>
    <cuts.News/>
    <data_table.Table table={@table} label="Cuts" cards={false} class="entries">
      view cell(entry, field) {
        match field {
          "limb" => {
            <b>"Limb {entry.which + 1} "</b>
            <cuts.Outlook which={entry.which}/>
          }
          "mine" => <cuts.YearField which={entry.which}/>
          else => if @foresters_plan.year_of(entry.which) is some(year) {
            "{year}"
          } else {
            "No cut"
          }
        }
      }
    </data_table.Table>
    <footer>
      <button disabled={not session.can_undo} on.click={session.undo()}>
        <Icon name={icons.undo_2}/>"Undo"
      </button>
      <button on.click={session.replan(@foresters_plan)}>"Take the forester's plan"</button>
    </footer>
  </dialog.Sheet>
}
