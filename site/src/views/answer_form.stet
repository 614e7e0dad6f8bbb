import ../rules/answers { Answer }
import ../rules/questions { Question }

// Takes an answer to a question. Whatever its kind, it can also be refused or unknown.
pub view AnswerForm(question: Question, takes_focus: Bool = false, on.answer: Answer) {
  var typed = ""
  var complaint = ""

  fn submit() {
    if question.kind.read(@typed) is some(answer) { return on.answer(answer) }
    @complaint = if @typed.is_blank() {
      "Type an answer first."
    } else {
      question.explain_misfit(@typed)
    }
  }

  <form class="answer-form" aria-label={question.wording} on.submit={submit()}>
    if question.kind is :choice(choices) {
      for at, choice in choices key choice {
        <button
          type="button"
          autofocus={takes_focus and at == 0}
          on.click={on.answer(:words(choice))}
        >
          {choice}
        </button>
      }
    } else {
      <input
        aria-label="Answer"
        aria-invalid={not @complaint.is_empty()}
        inputmode={if question.kind is :number { "decimal" } else { "text" }}
        autofocus={takes_focus}
        value={edit @typed}
        on.input={@complaint = ""}
      />
      <button>"Save"</button>
    }
    <button type="button" class="ghost" on.click={on.answer(:refused)}>"Refused"</button>
    <button type="button" class="ghost" on.click={on.answer(:unknown)}>"Unknown"</button>
    if not @complaint.is_empty() { <p class="danger" role="alert">{@complaint}</p> }
  </form>
}
