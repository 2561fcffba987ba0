// The words of each notice.
import ./app { Notice }
import ./sentence { Refusal }

pub fn text_of(notice: Notice) -> Text {
  match notice {
    :refused(refusal) => while_writing(refusal)
    :not_taken(refusal) => in_pane(refusal)
    :slipped(:not_on_key(key)) =>
      "This letter was typed on {key.digit}, so it's one of {key.letters}."
    :slipped(:past_end) => "You're past the end of the word."
    :no_other_reading => "This word has no other reading."
    :no_rivals => "There are no rivals to look at."
    :not_spelled => "Only a word that you spelled can be forgotten."
    :forgot(own) => "Forgot \"{own.text()}\"."
    :forgot_but_in_text(own) => "Forgot \"{own.text()}\", though the text still has it."
    :set_aside => "This sentence is set aside, so it teaches nothing."
    :brought_back => "This sentence is brought back."
  }
}

table while_writing(refusal: Refusal) -> Str {
  :ended      => "This sentence has ended. Enter reopens it."
  :pinned     => "This word is pinned. Enter unpins it."
  :no_word    => "Type a word first."
  :other_keys => "That word has other keys."
}

// Here Enter would keep the rival, so the advice differs.
table in_pane(refusal: Refusal) -> Str {
  :ended                  => "This sentence has ended. After Tab, Enter reopens it."
  :pinned                 => "This rival would change a pinned word. Unpin that word first."
  :no_word or :other_keys => "This rival has other keys than your sentence."
}
