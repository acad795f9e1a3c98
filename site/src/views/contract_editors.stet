// The dialogs in which she corrects a contract, or adds a change.
import time { Date }
import widgets/dialog
import ../dates
import ../forms/contract_form { ChangeDraft, FirstContractDraft, RemovalDraft }
import ../forms/draft { Draft }
import ../forms/new_change_form { NewChangeDraft }
import ../rules/logbook { Logbook }
import ./contract_fields { ContractFields }
import ./parts { ProblemNote }
import ./saving

pub view FirstContractEditor(log: Logbook, on.close) {
  var draft = FirstContractDraft.of(log)

  <ContractDialog title="Correct this contract" draft={edit @draft} on.close={on.close()}>
    <CorrectionNote/>
    <LastDayNote last={@draft.last_day(log)}/>
    <ContractFields draft={edit @draft.terms}/>
  </ContractDialog>
}

pub view ChangeEditor(log: Logbook, from: Date, on.close) {
  var draft = ChangeDraft.of(log, from)

  <ContractDialog
    title="Correct this contract"
    draft={edit @draft}
    removal={RemovalDraft { opened: @draft.opened }}
    on.close={on.close()}
  >
    <CorrectionNote/>
    <DateField from={edit @draft.from}/>
    <LastDayNote last={@draft.last_day(log)}/>
    <ContractFields draft={edit @draft.terms}/>
  </ContractDialog>
}

pub view NewChangeEditor(log: Logbook, today: Date, on.close) {
  var draft = NewChangeDraft.of(log, today)
  live in_force = @draft.from.map(date => log.contract_on(date))

  task follow_the_date {
    restart on @in_force

    if @in_force is some(contract) { @draft.follow(contract) }
  }

  <ContractDialog title="Add a contract change" draft={edit @draft} on.close={on.close()}>
    <DateField from={edit @draft.from}/>
    <LastDayNote last={@draft.last_day(log)}/>
    <ContractFields draft={edit @draft.terms} on.edited={@draft.edited.add(value)}/>
  </ContractDialog>
}

view ContractDialog<D: Draft>(
  title: Str,
  edit draft: D,
  removal: RemovalDraft? = none,
  children: view(),
  on.close,
) {
  live saver = saving.dialog_saver(on.close: on.close())

  <dialog.AlertDialog aria-label={title} on.close={on.close()}>
    <form on.submit={@saver.submit(@draft)} on.input={@saver.clear_problem()}>
      <h2>{title}</h2>
      children()
      <ProblemNote message={@saver.problem}/>
      <footer>
        if removal is some(removed) {
          <button type="button" class="ghost apart" on.click={@saver.submit(removed)}>
            "Remove change"
          </button>
        }
        <button type="button" on.click={on.close()}>"Cancel"</button>
        <button class="primary">"Save"</button>
      </footer>
    </form>
  </dialog.AlertDialog>
}

view CorrectionNote() {
  <p class="muted">"Every day under it is worked out again, including those in the past."</p>
}

view DateField(edit from: Date?) {
  <label>"In force from" <input type="date" value={edit @from}/></label>
}

view LastDayNote(last: Date?) {
  if last is some(date) {
    <p class="muted until">
      "These terms apply until {dates.with_year(date)}, the day before your next change."
    </p>
  }
}
