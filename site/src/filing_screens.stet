// The screens on which a clerk hands in a correction, and amends one.
import calls
import editing { Draft }
import router
import widgets/dialog
import ../../share/entries { Details }
import ../../src/account
import ../../src/corrections { Row }
import ../../src/filing
import ../../src/prices
import ./correction_fields { CorrectionFields }
import ./correction_parts { ReturnNotice, address_of }
import ./layout { FormButtons, Shell }

view NewCorrection() at "/corrections/new" in Shell {
  live list = await Server.prices.list()
  live me = await Server.account.me()
  var opened_by = @me  // This keeps the employer that the form was opened for.
  var draft = Draft<Details>.blank()

  <title>"New correction"</title>
  <header>
    <hgroup>
      <h1>"New correction for {@opened_by.employer else "no employer"}"</h1>
      <p>"One member, one month, and what should have been paid in but wasn't."</p>
    </hgroup>
  </header>

  // What was typed only comes back under the same key.
  <form
    class="full-width"
    edits={edit @draft}
    key={@opened_by.employer_id else ""}
    on.submit={
      id = await Server.filing.hand_in(@opened_by.employer_id else "", form)
      router.push(address_of(id))
    }
  >
    <CorrectionFields draft={edit @draft} list={@list}>
      <FormButtons label="Hand in" on.cancel={router.push("/")}/>
    </CorrectionFields>
  </form>
}

view AmendCorrection(
  employer_id: Text,
  number: Int,
) at "/corrections/{employer_id}/{number}/amend" in Shell {
  live file = await Server.corrections.get(employer_id, number)
  live list = await Server.prices.list()
  var draft = Draft.of(@file.row.details)

  // In the form's key, this keeps a reload from mixing what was typed with a later version.
  var opened_at = @file.row.version.revision

  <title>"Amend correction {number}"</title>
  <h1>"Amend correction {number}"</h1>
  <ReturnNotice file={@file}/>
  <form
    class="full-width"
    edits={edit @draft}
    key={"{employer_id}/{number}/{@opened_at}"}
    on.submit={
      await Server.filing.amend(employer_id, number, form)
      router.push(address_of(@file.row.id))
    }
  >
    <CorrectionFields draft={edit @draft} list={@list}>
      <FormButtons label="Hand in again" on.cancel={router.push(address_of(@file.row.id))}/>
    </CorrectionFields>
  </form>
}

// What a clerk can do with a correction that's open.
pub view ClerkButtons(row: Row) {
  live decision = calls.deciding_on(row.version)

  <a class="button" class.primary={row.stage is :returned} href="{address_of(row.id)}/amend">
    "Amend"
  </a>
  <button
    class="ghost"
    on.click={
      detail = "It stays on record, but nothing will be owed for it."
      if await dialog.confirm(
        "Withdraw this correction?",
        detail: detail,
        accept: "Withdraw it",
        is_destructive: true,
      ) {
        await Server.filing.withdraw(@decision.seen)
      }
    }
  >
    "Withdraw"
  </button>
}
