// A rewording that she's trying out. It's no part of the ad until she accepts it.
import extra/tui { Editor }
import ./audience { Audience }
import ./offer
import ./outcome { Outcome }
import ./passage { Passage }

pub type Rewording {
  // The position, among the ad's words, of the one that it was opened for.
  pub readonly word_at: Size,
  pub readonly passage: Passage,
  pub readonly has_offer: Bool,
  pub readonly first_text: Text,
  pub readonly field: Editor,
  pub readonly preview: Frozen<Outcome>,
}

// The preview is that of the whole ad, with the field as it is now in place of the passage.
pub spec fn Rewording.is_current(self, live: Audience) -> Bool {
  @preview.value.is_exact(live)
    and @preview.draft.text == @passage.replaced(live.ad.text, @field.text())
}

pub fn Rewording.new(live: Audience, word_at: Size) -> Rewording {
  claim result.is_current(live) and result.first_text == result.field.text()

  found = passage.around(live.ad, word_at)
  offered = offer.for_passage(live.ad, found)
  field = Editor.with_text(offered else found.text_in(live.ad.text), [])
  preview = Frozen.of(outcome.of_text(live, found.replaced(live.ad.text, field.text())))
  Rewording {
    word_at,
    passage: found,
    has_offer: offered is not none,
    first_text: field.text(),
    field,
    preview,
  }
}

// Every change to the field goes through here.
pub fn Rewording.change_field(edit self, live: Audience, change: fn(edit Editor)) {
  claim if (old self).is_current(live) { @is_current(live) }
  claim @first_text == old @first_text

  change(edit @field)
  text = @passage.replaced(live.ad.text, @field.text())
  if text != @preview.draft.text { @preview = Frozen.of(outcome.of_text(live, text)) }
}
