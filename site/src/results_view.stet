// A closed meeting's promotions and awards.
import icons { Icon }
import ../../src/results { Maker, Placing }
import ./mount { AwardLabel, Mount }

// A judge can't open a member's page, so `links_makers` is false for them.
pub view ResultsView(meeting_id: Text, links_makers: Bool) {
  live found = Server.results.of_meeting(meeting_id)

  outcome = @found else return

  if not outcome.promoted.is_empty() {
    <ul class="promotions">
      for member in outcome.promoted {
        <li>
          <Icon name={icons.award}/>
          <span><b>{member.name}</b> " is promoted to " <b>{member.grade}</b></span>
        </li>
      }
    </ul>
  }
  if outcome.placings.is_empty() { <p class="empty">"No prints were shown."</p> }

  winners = outcome.placings.filter(it => it.award is not :nothing)
  others = outcome.placings.filter(it => it.award is :nothing)

  <Placings heading="Awards" placings={winners} links_makers={links_makers} id="winners"/>
  <Placings heading="Also shown" placings={others} links_makers={links_makers} id="others"/>
}

view Placings(heading: Str, placings: List<Placing>, links_makers: Bool, ...section) {
  if placings.is_empty() { return }
  <section ...>
    <h2>{heading}</h2>
    <ul class="wall">
      for i, placing in placings key i {
        <li>
          <Mount title={placing.title} award={placing.award}/>
          <div class="caption">
            <Credit maker={placing.maker} is_linked={links_makers}/>
            if placing.award is not :nothing { <AwardLabel award={placing.award}/> }
          </div>
          if placing.maker is some(maker) {
            <small class="muted">
              {maker.grade} if placing.is_second_try { " · second try" }
            </small>
          }
          if not placing.remark.is_blank() { <q class="remark">{placing.remark}</q> }
        </li>
      }
    </ul>
  </section>
}

view Credit(maker: Maker?, is_linked: Bool) {
  match maker {
    some(known) if is_linked => <a class="credit" href="/members/{known.id}">{known.name}</a>
    some(known) => <span class="credit">{known.name}</span>
    none => <span class="credit muted">"Unnamed until its second try is judged"</span>
  }
}
