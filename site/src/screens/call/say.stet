// Words that the page suggests saying aloud.
pub view Say(speaker: Str = "You say", words: Str) {
  <figure class="say">
    <figcaption class="eyebrow">{speaker}</figcaption>
    <blockquote>{words}</blockquote>
  </figure>
}
