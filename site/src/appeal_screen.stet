// How the appeal is going.
import icons { Icon }
import locale
import widgets/tooltips
import ../../share/money { Usd, dollars }
import ../../src/account
import ../../src/appeal { DayTotal, Progress }
import ./layout { Shell }
import ./pledge_parts { date_range, percent }

view AppealScreen() at "/appeal" in Shell {
  live me = await Server.account.me()
  live found = await Server.appeal.progress()

  <title>"Appeal"</title>
  <header>
    <hgroup>
      <h1>{@found?.details.title else "The appeal"}</h1>
      if @found?.details is some(details) {
        <p>"Gifts received {date_range(details.starts, details.ends)}"</p>
      }
    </hgroup>
    if @me.is_manager {
      <a class="button" href="/appeal/settings"><Icon name={icons.settings}/>"Settings"</a>
    }
  </header>
  if @found is some(progress) {
    <Totals progress={progress}/>
    <DailyChart days={progress.days}/>
  } else {
    <p class="empty">
      "Its progress will show here once a manager has set its dates, goal and time zone."
    </p>
  }
}

view Totals(progress: Progress) {
  live given = progress.days.sum(it => it.given)
  live matched = progress.days.sum(it => it.matched)
  live goal = progress.details.goal
  live whole = max(Usd(@goal), @given + @matched)

  <dl class="stats">
    <div>
      <dt>"Raised"</dt>
      <dd>{dollars(@given + @matched)}</dd>
      <dd>"{(@given + @matched).units * 100 / @goal.units}% of the {dollars(@goal)} goal"</dd>
    </div>
    <div>
      <dt>"Given by donors"</dt>
      <dd class="gift">{dollars(@given)}</dd>
      <dd>{progress.days.sum(it => it.gift_count).with_noun("gift", "gifts")}</dd>
    </div>
    <div><dt>"Matched by sponsors"</dt><dd class="match">{dollars(@matched)}</dd></div>
  </dl>
  <div class="meter goal" aria-hidden="true">
    <div class="given" style.width="{percent(@given, @whole)}%"></div>
    <div style.width="{percent(@matched, @whole)}%"></div>
  </div>
}

view DailyChart(days: [DayTotal]) {
  live best = days.map(it => it.given + it.matched).max() else 0

  <section>
    <header>
      <h2>"Day by day"</h2>
      <span class="gift">"■ Given"</span>
      <span class="match">"■ Matched"</span>
    </header>
    if @best == 0 {
      <p class="empty">"No gifts have been received in these dates yet."</p>
    } else {
      <div>
        <small class="muted">"{dollars(@best)} on the best day"</small>
        <div class="chart">
          for total in days { <DayBar total={total} best={@best}/> }
        </div>
        <div class="row spread muted">
          <small>{locale.date(days[0].day, :month_and_day)}</small>
          <small>{locale.date(days[days.size - 1].day, :month_and_day)}</small>
        </div>
      </div>
      <tooltips.Tooltips/>
    }
  </section>
}

view DayBar(total: DayTotal, best: Usd) {
  live label = "{locale.date(total.day, :month_and_day)}: {dollars(total.given)} given, {dollars(total.matched)} matched"

  // Tab skips the days with no gifts, since an appeal can last for a year.
  <div role="img" aria-label={@label} data-tip={@label} tabindex={if total.gift_count > 0 { 0 }}>
    <div style.height="{percent(total.matched, best)}%"></div>
    <div class="given" style.height="{percent(total.given, best)}%"></div>
  </div>
}
