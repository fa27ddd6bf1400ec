// The prints of a meeting that hasn't closed, by title alone, for those who see no marks.
import ../../src/state { Hung }
import ./mount { Mount }

// Until the judging starts, the numbers aren't settled, so they aren't shown.
pub view TitlesSoFar(prints: List<Hung>) {
  <section>
    <h2>"Entered so far"</h2>
    if prints.is_empty() { <p class="empty">"Nobody has entered a print yet."</p> }
    <ul class="titles">
      for print in prints { <li><cite>{print.title}</cite></li> }
    </ul>
  </section>
}

pub view RunningOrder(prints: List<Hung>) {
  <section>
    <hgroup>
      <h2>"On the wall"</h2>
      <p>
        "Label each of your prints with its number. Makers and awards are shown once the meeting closes."
      </p>
    </hgroup>
    <ul class="wall" id="wall">
      for print in prints {
        <li>
          <Mount title={print.title}/>
          <div class="caption">
            <b>"No. {print.number}"</b>
            if print.is_mine { <span class="badge primary">"Yours"</span> }
          </div>
        </li>
      }
    </ul>
  </section>
}
