// The first screen, where she sets up her contract.
import widgets/toasts
import ../example
import ../forms/start_form { StartDraft }
import ../forms/terms_form { TermsDraft }
import ../rules/contract
import ../rules/ledger
import ../rules/logbook { Logbook }
import ../state
import ../wall_clock
import ./backup { RestoreButton, UnreadableNotice }
import ./chart { BalanceChart }
import ./contract_fields { ContractFields }
import ./parts { Brand, ProblemNote }
import ./start_fields { StartFields }

// It stays while the example is open, drawing nothing, so that what she has typed is kept.
pub view Welcome() {
  var beginning = StartDraft { start: wall_clock.today }
  var terms = TermsDraft.of(contract.typical)

  if state.is_example { return }
  <main class="welcome">
    <div class="pitch">
      <Brand/>
      if state.is_unreadable { <UnreadableNotice/> }
      <h1>"Know when you can go home."</h1>
      <p>
        "Type when you started, stopped and took lunch. This page keeps your balance to the minute, "
        "and finds you a Friday off before any hours are lost."
      </p>
      <Sample/>
    </div>
    <SetupForm beginning={edit @beginning} terms={edit @terms}/>
  </main>
}

view Sample() {
  live log = example.logbook_as_of(wall_clock.today, 0)

  <div class="sample">
    <BalanceChart statements={ledger.statements(@log, wall_clock.today, 0)[..6]}/>
    <div class="row">
      <button on.click={state.open_example()}>"Try this example"</button>
      <RestoreButton/>
    </div>
  </div>
}

view SetupForm(edit beginning: StartDraft, edit terms: TermsDraft) {
  var problem: Text? = none

  fn start_log() {
    {
      (start, opening) = @beginning.to_start()
      if not state.start_log(Logbook { start, opening, first_contract: @terms.to_contract() }) {
        toasts.show("Another tab has started a log. Yours wasn’t saved.", kind: :error)
      }
    } catch e {
      @problem = e.message
    }
  }

  <form class="panel" on.submit={start_log()}>
    <h2>"Your contract"</h2>
    <ContractFields draft={edit @terms}/>
    <StartFields draft={edit @beginning}/>
    <ProblemNote message={@problem}/>
    <div class="row">
      <button class="primary">"Start my log"</button>
      <small class="muted">"It stays in this browser, and you can change all of this later."</small>
    </div>
  </form>
}
