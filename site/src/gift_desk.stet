// Where staff describe a gift, see what it would unlock, and record it.
import time { Date }
import ../../share/days { before_2000_refusal }
import ../../share/money { Amount, dollars }
import ../../src/desk { Giver, Note, Proposal, Unlisted }
import ../../src/pledges { PledgeView }
import ./donor_picker { Choice, DonorPicker }
import ./gift_preview { GiftPreview, Receipt }
import ./layout { Field, MoneyField }
import ./pledge_parts { OpenPledges }

pub view GiftDesk(listed: [PledgeView], today: Date) {
  var choice: Choice? = none
  var newcomer = Unlisted {}
  var amount: Amount? = none
  var day: Date? = today
  var is_day_typed = false
  var note: Note = ""
  var receipt: Receipt? = none
  live is_saving = not Server.desk.record.pending.is_empty()

  task follow_today_past_midnight {
    run while not @is_day_typed
    restart on today

    @day = today
  }

  // The preview doesn't take `db`, so it's only followed every two seconds. The pledges are
  // followed at once, and change whenever anyone's gift is matched.
  task keep_preview_up_with_pledges {
    run while @choice is not none
    restart on listed

    Server.refresh()
  }

  fn start_over(recorded: Receipt) {
    @receipt = recorded
    @choice = none
    @amount = none
    @note = ""
    @is_day_typed = false
  }

  <title>"Gift desk"</title>
  <header>
    <hgroup>
      <h1>"Is this gift matched?"</h1>
      <p>"Try any amount. Nothing is used up or held until you record it."</p>
    </hgroup>
  </header>
  <div class="desk">
    // These are cleared once the gift is saved, so anything that was typed meanwhile would be lost.
    <fieldset class="card stack" aria-label="The gift" disabled={@is_saving} data-never-store="">
      <DonorPicker choice={edit @choice} newcomer={edit @newcomer}/>
      <div class="pair">
        <MoneyField label="Amount" id="gift-amount" value={edit @amount}/>
        <Field label="Date received" type="date" value={edit @day} on.input={@is_day_typed = true}/>
      </div>
      <Field
        label="Note for staff"
        value={edit @note}
        maxlength="300"
        placeholder="Optional, such as a check number"
        autocomplete="off"
      />
    </fieldset>
    <div class="stack">
      if proposal_for(@choice, @newcomer, @amount, @day) is some(proposal) {
        <GiftPreview
          proposal={proposal}
          note={@note}
          today={today}
          on.recorded={start_over(value)}
        />
      } else {
        if @receipt is some(last) {
          <p class="alert success" role="status">
            <span>
              <a href="/gifts/{last.number}">"Gift #{last.number}"</a>
              " is recorded. Its {dollars(last.amount)} unlocked {dollars(last.unlocked)}."
            </span>
          </p>
        }
        <p class="alert">
          if @choice is none {
            "Choose a donor and an amount to see what the gift would unlock."
          } else if @amount is none {
            "Now enter an amount, such as 100 or 25.50."
          } else {
            // The field takes a year such as 0027 for no date, so the server isn't asked about it.
            <span>
              <span>"Now enter the date received, with its year in full."</span> " "
              <span>{before_2000_refusal}</span>
            </span>
          }
        </p>
        <OpenPledges listed={listed} today={today}/>
      }
    </div>
  </div>
}

fn proposal_for(choice: Choice?, newcomer: Unlisted, amount: Amount?, day: Date?) -> Proposal? {
  giver: Giver = match try choice {
    :listed(chosen) => :listed(chosen.id)
    :unlisted => :unlisted(newcomer)
  }

  Proposal { giver, amount: try amount, day: try day }
}
