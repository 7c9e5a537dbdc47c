// The buttons on an application. The server says which of them this user gets.
import calls
import widgets/dialog
import widgets/toasts
import ../../share/posting { Note }
import ../../src/applications
import ../../src/inbox { Card }
import ./wording { dates }

table Answer | label: Str | hint: Str {
  accept     | "Accept"   | "Where and when to come on the first day"
  decline    | "Decline"  | "Why, or which weeks would suit you better"
}

pub view Actions(card: Card, title: Str) {
  live decision = calls.deciding_on(card.agreement)
  var answering: Answer? = none

  fn answer(given: Answer, reply: Note) {
    match given {
      :accept => await Server.applications.accept(@decision.seen, reply)
      :decline => await Server.applications.decline(@decision.seen, reply)
    }

    @answering = none
    toasts.show("Your answer has been sent.", kind: :success)
  }

  fn withdraw() {
    if await dialog.confirm(
      "Withdraw your application for {title}?",
      accept: "Withdraw",
      decline: "Keep it",
      is_destructive: true,
    ) {
      await Server.applications.withdraw(@decision.seen)
    }
  }

  if card.may_answer {
    <button aria-label="Decline {title}" on.click={@answering = :decline}>"Decline"</button>
    if card.stage is :waiting {
      <button class="primary" aria-label="Accept {title}" on.click={@answering = :accept}>
        "Accept"
      </button>
    }
  }
  if card.may_withdraw {
    <button aria-label="Withdraw from {title}" on.click={await withdraw()}>"Withdraw"</button>
  }
  if @answering is some(given) {
    <AnswerDialog
      card={card}
      answer={given}
      on.send={await answer(given, value)}
      on.close={@answering = none}
    />
  }
}

view AnswerDialog(card: Card, answer: Answer, on.send: Note, on.close) {
  fn send(reply: Note) { await on.send(reply) }

  <dialog.Dialog aria-label="Your answer" on.close={on.close()}>
    <hgroup>
      <h2>"{answer.label} {card.apprentice}?"</h2>
      <p>"{card.posting.description.title} · {dates(card.agreement.weeks)}"</p>
    </hgroup>
    <form on.submit={await send(form)}>
      <label>
        "A message for them" <textarea name="reply" rows="3" placeholder={answer.hint}></textarea>
      </label>
      <footer>
        <button type="button" on.click={on.close()}>"Not yet"</button>
        <button class="primary">{answer.label}</button>
      </footer>
    </form>
  </dialog.Dialog>
}
