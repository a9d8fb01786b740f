// The pieces that show a pledge, on whichever screen.
import locale
import time { Date }
import ../../share/money { Usd, dollars }
import ../../src/pledges { PledgeView }
import ../../src/terms { Terms }

table Status | label: Str     | tone: Literal {
  open       | "Matching now" | "success"
  upcoming   | "Not started"  | ""
  full       | "Cap reached"  | "warning"
  ended      | "Ended"        | ""
}

fn status_of(pledge: PledgeView, today: Date) -> Status {
  if today > pledge.terms.ends { return :ended }
  if today < pledge.terms.starts { return :upcoming }
  if pledge.matched == pledge.terms.cap { :full } else { :open }
}

pub view StatusBadge(pledge: PledgeView, today: Date) {
  live status = status_of(pledge, today)

  <span class="badge {@status.tone}">{@status.label}</span>
}

pub fn date_range(starts: Date, ends: Date) -> Text {
  if starts == ends { return locale.date(ends) }
  first = if starts.year == ends.year {
    locale.date(starts, :month_and_day)
  } else {
    locale.date(starts)
  }

  "{first} to {locale.date(ends)}"
}

pub fn summary(terms: Terms) -> Text {
  who = if terms.new_donors_only { "New donors only" } else { "All donors" }
  limit = if terms.donor_limit is some(most) {
    "up to {dollars(most)} each"
  } else {
    "no limit per donor"
  }

  "{who}, {limit}"
}

pub fn percent(part: Usd, whole: Usd) -> F64 { 100.0 * F64(part.units) / F64(whole.units) }

// The figures beside it say the same, so screen readers skip it.
pub view Meter(part: Usd, whole: Usd) {
  <div class="meter" aria-hidden="true">
    <div style.width="{percent(part, whole)}%"></div>
  </div>
}

// Those that are matching now come first, and those that have ended last.
pub view PledgeCards(listed: [PledgeView], today: Date) {
  <div class="pledge-cards">
    for pledge in listed.sorted_by(it => Int(status_of(it, today))) {
      <PledgeCard pledge={pledge} today={today}/>
    }
  </div>
}

view PledgeCard(pledge: PledgeView, today: Date) {
  live promised = pledge.terms

  <article class="card pledge-card">
    <div class="row spread">
      <span class="muted">{pledge.sponsor}</span>
      <StatusBadge pledge={pledge} today={today}/>
    </div>
    <h2><a href="/pledges/{pledge.id}">{@promised.title}</a></h2>
    <p class="muted dates">{date_range(@promised.starts, @promised.ends)}</p>
    <p class="muted covers">{summary(@promised)}</p>
    <Meter part={pledge.matched} whole={@promised.cap}/>
    <div class="row spread figures">
      <span><strong>{dollars(pledge.matched)}</strong> " of {dollars(@promised.cap)} matched"</span>
      <span class="muted">"{dollars(pledge.owed)} owed"</span>
    </div>
  </article>
}

pub view OpenPledges(listed: [PledgeView], today: Date) {
  live open = listed.filter(it => status_of(it, today) is :open)

  <div class="card stack">
    <h2>"Matching today"</h2>
    if @open.is_empty() {
      <p class="muted">"No " <a href="/pledges">"pledge"</a> " is matching gifts today."</p>
    }
    <ul class="list">
      for pledge in @open {
        <li>
          <div>{pledge.terms.title}<small>{summary(pledge.terms)}</small></div>
          <b class="number match">"{dollars(pledge.terms.cap - pledge.matched)} left"</b>
        </li>
      }
    </ul>
  </div>
}

// Money that's paid ahead on one pledge isn't set against another.
pub view Balance(listed: [PledgeView]) {
  live ahead = listed.sum(it => it.in_advance)

  <dl class="stats">
    <div><dt>"Owed so far"</dt><dd class="match">{dollars(listed.sum(it => it.owed))}</dd></div>
    <div>
      <dt>"Matched"</dt>
      <dd>{dollars(listed.sum(it => it.matched))}</dd>
      <dd>"of {dollars(listed.sum(it => it.terms.cap))} pledged"</dd>
    </div>
    <div>
      <dt>"Paid"</dt>
      <dd>{dollars(listed.sum(it => it.paid))}</dd>
      if @ahead > 0 { <dd>"{dollars(@ahead)} of it in advance"</dd> }
    </div>
  </dl>
}
