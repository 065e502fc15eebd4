// The lunches that a night really packs. The menu says the same.
import ../rules/days { Day }
import ../state
import ../wording

pub view LunchNote(day: Day) {
  ledger = state.forecast.ledger

  for at, helping in ledger.helpings if helping.day == day key at {
    if helping.serving is :lunch(eaten_on) and ledger.served(at) > 0 {
      <p class="packing">"Pack {wording.lunches_for(state.plan, ledger.served(at), eaten_on)}"</p>
    }
  }
}
