// What the harvest earned.
import ../rules/board { Grade }
import ../rules/forester
import ../rules/sawmill
import ../session
import ./inspector

fn verdict(earned: Int, if_unpruned: Int) -> Text {
  gap = (earned - if_unpruned).abs().with_commas()
  wild = "Unpruned, it would have made £{if_unpruned.with_commas()}."
  if earned > if_unpruned {
    "{wild} Your timing earned £{gap}."
  } else if earned < if_unpruned {
    "{wild} Your pruning cost £{gap}."
  } else if earned == 0 {
    "This trunk is too thin to yield a board. Slide the years forward."
  } else {
    "That's just what it makes unpruned. Slide the years back, and cut its low limbs while they're young."
  }
}

expect verdict(1500, 400) == "Unpruned, it would have made £400. Your timing earned £1,100."
expect verdict(0, 400) == "Unpruned, it would have made £400. Your pruning cost £400."

fn challenge(earned: Int, to_beat: Int) -> Text {
  price = "£{to_beat.with_commas()}"
  if earned > to_beat {
    "You beat the old forester's {price}!"
  } else {
    "The old forester gets {price} for it."
  }
}

expect challenge(101, 100) == "You beat the old forester's £100!"
expect challenge(100, 100) == "The old forester gets £100 for it."

live to_beat = forester.earnings(session.seed, session.year)

pub view Ledger() {
  <h2>"£{session.worth.with_commas()}" <small>" in {session.year} years"</small></h2>
  if inspector.close_board is some(which) {
    <inspector.BoardCard sawn={session.boards[which]}/>
  } else {
    <Takings/>
  }
}

view Takings() {
  <ul class="grades">
    for grade in Grade.all {
      graded = session.boards.filter(it => it.grade() == grade)
      <li class="grade-{grade.name}" class.absent={graded.is_empty()}>
        <span>"{graded.size} {grade.title} " <small>{grade.meaning}</small></span>
        <b>" £{sawmill.value(graded).with_commas()}"</b>
      </li>
    }
  </ul>
  <p class="advice" role="status">{verdict(session.worth, session.wild_worth)}</p>
  if @to_beat > 0 { <p class="rival">{challenge(session.worth, @to_beat)}</p> }
}
