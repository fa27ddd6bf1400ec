// The app has only a print's title, so it draws that in a window mount.
import ../../share/awards { Award }

// A title always gets the same tone. `award` gives the mount a frame of that metal.
pub view Mount(title: Str, award: Award? = none, number: Int? = none) {
  <div
    class="mount tone-{title.size % 4}"
    class.gold={award == :gold}
    class.silver={award == :silver}
  >
    if number is some(known) { <b class="print-number">{known}</b> }
    <cite>{title}</cite>
  </div>
}

pub view AwardLabel(award: Award) { <span class="award {award.name}">{award.label}</span> }
