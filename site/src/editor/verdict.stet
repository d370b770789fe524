// The verdict on the draft as it now stands, and the buttons that need it to have a par.
import icons { Icon }
import worker
import ../choose
import ../homemade { Homemade, Verdict, judge }
import ../link
import ../rules/layout { Layout }
import ../rules/limit { glance }
import ./draft
import ./words

pub view Judge(on.play) {
  // The last slow check to finish, which may be about an earlier draft.
  var finished: (Layout, Verdict)? = none

  live first_look = judge(draft.layout, limit: glance)
  live verdict: Verdict? = if @first_look != :too_tangled {
    @first_look
  } else if @finished is some((layout, found)) and layout == draft.layout {
    found
  } else {
    none
  }

  live made: Homemade? = if @verdict is some(:par(it, _)) { it } else { none }

  // Only the draft as it now stands can be played or shared.
  tested claim if @made is some(made) { made.layout == draft.layout }

  task check_slowly {
    run while @verdict is none
    restart on draft.layout

    layout = copy draft.layout
    @finished = (layout, await worker.run(() => judge(layout)) else judge(layout))
  }

  action share(made: Homemade) {
    restart if running

    news = await link.copy_address(:own(made))
    if made.layout == draft.layout { draft.say(news) }
  }

  fn play_it(made: Homemade) {
    choose.homemade_tray(made)
    on.play()
  }

  <div class="judge">
    <p id="verdict" role="status" class.good={@made is not none}>
      {@verdict.map(words.of_verdict) else words.checking}
    </p>
    <button
      class="primary"
      disabled={@made is none}
      on.click={if @made is some(made) { play_it(made) }}
    >
      <Icon name={icons.play}/>"Play it"
    </button>
    <button disabled={@made is none} on.click={if @made is some(made) { share(made) }}>
      <Icon name={icons.link}/>"Copy link"
    </button>
  </div>
}
