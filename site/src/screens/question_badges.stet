// Whether a question is essential or personal, and who can answer it.
import icons { Icon }
import ../rules/question { Question }

pub view QuestionBadges(question: Question) {
  if question.is_essential {
    <span class="badge warning"><Icon name={icons.star}/>"Essential"</span>
  }
  <span class="badge">
    if question.department.is_empty() { "Anyone" } else { {question.department} }
  </span>
  if question.is_personal {
    <span class="badge hue-1"><Icon name={icons.user_lock}/>"Personal"</span>
  }
}
