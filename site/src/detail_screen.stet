// How one detail made its way through a thread.
import icons { Icon }
import locale
import ../../share/details { Detail }
import ../../share/findings
import ../../share/testimony { TickKind }
import ../../src/room { Room }
import ../../src/threads
import ./account_name
import ./detail_tag { DetailIcon }
import ./findings_tab
import ./layout { Shell }
import ./spread_chart { SpreadChart }
import ./tick_key { Key, LabelledKey }
import ./timeline { Event }
import ./typed_text { contained }
import ./wording

view DetailScreen(id: Text, detail: Detail) at "/meteors/{id}/details/{detail}" in Shell {
  live heading = await Server.threads.one(id)
  live inside = await Server.room.contents(id)

  <title>{wording.title(@heading.sighting)}</title>
  <a class="back wrapped" href="/meteors/{id}">
    <Icon name={icons.arrow_left}/>{wording.title(@heading.sighting)}
  </a>
  if @inside is some(room) {
    <Spread room={room} detail={detail}/>
  } else {
    <h1>"This thread is sealed until you've answered it."</h1>
    <p><a class="button primary" href="/meteors/{id}">"Tell us what you saw"</a></p>
  }
}

view Spread(room: Room, detail: Detail) {
  live finding = findings.tally(room.witnesses, detail)
  live total = room.witnesses.count(witness => witness.is_counted())
  live all = timeline.events(room)
  live trail = @all.filter(event => event.is_about(detail))

  <hgroup>
    <h1><DetailIcon detail={detail}/>{detail.label}</h1>
    <p class="verdict">
      <b>"{findings_tab.title(@finding.verdict())}. "</b>
      {findings_tab.meaning(@finding.verdict())}
    </p>
  </hgroup>
  <dl class="stats">
    <div><dt>"Sources"</dt><dd>"{@finding.sources}"</dd></div>
    for kind in TickKind.all {
      <div><dt><LabelledKey kind={kind}/></dt><dd>"{@finding.count(kind)}"</dd></div>
    }
    <div>
      <dt>"Didn't report it"</dt>
      <dd>"{@total - @finding.independent - @finding.heard - @finding.later}"</dd>
    </div>
  </dl>
  if @finding.verdict() is not :unreported { <SpreadChart all={@all} trail={@trail}/> }
  if not @trail.is_empty() {
    <hgroup>
      <h2>"Step by step"</h2>
      <p>"Posts are found by their words, so one may be missed, or may say the opposite."</p>
    </hgroup>
    <ol class="trail">
      for event in @trail { <TrailStep event={event}/> }
    </ol>
  }
}

view TrailStep(event: Event) {
  <li>
    <small class="muted">{locale.date_time(event.at)}</small>
    <div class="step">
      match event.step {
        :answered(witness) => {
          kind = witness.first.tick_kind()
          <p>
            <Key kind={kind}/>
            <b>{account_name.of(witness)}</b>
            if kind is :heard {
              " ticked it, but had already seen a video or had someone else's description."
            } else {
              " ticked it before reading anything"
              if witness.standing.party is some(number) {
                ", as one of party {number}."
              } else {
                "."
              }
            }
          </p>
        }
        :added(witness, later) => {
          <p>
            <Key kind={:later}/>
            <b>{account_name.of(witness)}</b>
            " added it {wording.time_to_add(witness, later)} after being let in."
          </p>
          if not later.note.is_blank() { <blockquote class="words">{later.note}</blockquote> }
        }
        :posted(post) => {
          author = if post.account_number is some(number) {
            account_name.numbered(post.author, number)
          } else {
            contained(post.author)
          }
          <p><i class="key post"></i><b>{author}</b>" mentioned it in the discussion."</p>
          <blockquote class="words">{post.text else ""}</blockquote>
        }
      }
    </div>
  </li>
}
