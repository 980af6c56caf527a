// Draws text that may name genes by their letters.
import ./speech { in_words }

// `text` is what's drawn and printed, and a screen reader is given it in words.
pub view Prose(text: Str) {
  live spoken = in_words(text)

  if @spoken == text {
    {text}
  } else {
    <span class="twins">
      <span aria-hidden="true">{text}</span><span class="spoken sr-only">{@spoken}</span>
    </span>
  }
}
