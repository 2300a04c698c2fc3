// The words of each question and of its choices.
import ./order { Role }
import ./question { Check, Choice, Question, Swap }
import ./sign { Sign, Topic }

pub table prompt(topic: Topic) -> Str {
  :whole        => "Which looks most like your panel?"
  :edges        => "Zoom in on a line. Which is closest?"
  :seams        => "What’s left where the lines were?"
  :shadow_reach => "Where do your shadows land?"
  :shadow_tone  => "What do your shadows do to the color?"
  :light_reach  => "Where do your highlights land?"
  :light_tone   => "What do your highlights do to the color?"
}

pub table hint(topic: Topic) -> Str {
  :whole                      => "Go by the big things: can you see the lines, the colors and the background? Details come later."
  :edges                      => "Look only at the place where the color meets the ink."
  :seams                      => "Zoom in, and look at the places that the ink was covering."
  :shadow_reach               => "Look only at where they fall, and never mind their color."
  :light_reach                => "Look only at where they fall, and never mind their color."
  :shadow_tone or :light_tone => "Look only at their color, and never mind where they fall."
}

pub table swap_notice(swap: Swap) -> Str {
  :black_or_white      => "Your paint color is close to black or white, so the shadows are lavender for this question. Please answer about a test stroke."
  :pictures_look_alike => "In your paint color, some of these pictures would look alike, so their shadows are lavender for this question."
}

// The name of a check, in the list of answers so far.
pub fn title_of(check: Check) -> Text {
  subject = subject_of(check.topic)
  if check.hidden is some(role) { "{subject}, {role.noun} hidden" } else { subject }
}

table subject_of(topic: Topic) -> Str {
  :whole        => "Whole panel"
  :edges        => "Edges"
  :seams        => "Fills"
  :shadow_reach => "Where shadows land"
  :shadow_tone  => "Shadow color"
  :light_reach  => "Where highlights land"
  :light_tone   => "Highlight color"
}

pub fn caption(check: Check, choice: Choice) -> Str {
  // Someone whose background is meant to be white mustn't take this for the healthy picture.
  expects_scenery = choice.stack.order.has(:background) and check.hidden != :background
  if choice.sign == :on_white and expects_scenery { return "My background has gone missing" }
  caption_of(choice.sign, check.topic, check.hidden)
}

// Someone who can't see the pictures has only the captions to choose by.
pub proof fn no_two_captions_are_the_same(question: Question, i: Size, j: Size) {
  require i < j < question.choices.size
  claim caption(question.check, question.choices[i]) != caption(question.check, question.choices[j])
}

table caption_of(sign: Sign, topic: Topic, hidden: Role?) -> Str {
  :complete         | _                           | _            => "Lines, colors and background all show"
  :on_white         | _                           | _            => "Lines and colors show, on plain white"
  :lines_buried     | _                           | some(:lines) => "The colors are solid"
  :lines_buried     | _                           | _            => "The lines are thin or gone"
  :see_through      | _                           | _            => "The background shows through the colors"
  :lines_on_white   | _                           | _            => "Lines on white, with no flat colors"
  :lines_on_scenery | _                           | _            => "Lines on the background, with no flat colors"
  :scenery_only     | _                           | _            => "The character is gone"
  :clean            | _                           | _            => "The color meets the line cleanly"
  :fringe           | _                           | _            => "A pale fringe runs along the line"
  :bleed            | _                           | _            => "The color runs past the line"
  :fringe_and_bleed | _                           | _            => "A pale fringe, and color past the line"
  :fills_meet       | _                           | _            => "The colors meet, with no gaps"
  :gaps             | _                           | _            => "There are gaps between the colors"
  :contained        | _                           | _            => "They stay on the character"
  :spilling         | _                           | _            => "They spill past the character"
  :behind           | _                           | _            => "They’re only around the character"
  :darker           | _                           | _            => "They darken it, and it shows through"
  :opaque           | _                           | _            => "They cover it with one flat color"
  :lighter          | _                           | _            => "They lighten it, and it shows through"
  :unseen           | :whole or :edges or :seams  | _            => "I can’t see my flat colors"
  :unseen           | :shadow_tone or :light_tone | _            => "There’s no color under them to judge by"
  :unseen           | _                           | _            => "They hardly show, or not at all"
}
