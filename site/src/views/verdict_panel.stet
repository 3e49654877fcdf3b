import ../rules/verdict { Finding, Verdict }

table headline(stars: Int) -> Str {
  3    => "Exactly right"
  2    => "Very close"
  1    => "Partly found"
  else => "The dust kept its secret"
}

pub view VerdictPanel(outcome: Verdict) {
  <section class="verdict" aria-label="Verdict" tabindex="-1" autofocus>
    <header>
      <h2>{headline(outcome.stars)}</h2>
      <span class="stars" role="img" aria-label="{outcome.stars} of 3 stars">
        for star in 1..=3 {
          if star <= outcome.stars { <span class="earned">"★"</span> } else { <span>"☆"</span> }
        }
      </span>
    </header>
    <ul>
      for finding in outcome.findings key finding.site.name() { <FindingLine finding={finding}/> }
      if outcome.strays > 0 {
        <li class="missed">{outcome.strays.with_noun("stray trial mass", "stray trial masses")}</li>
      }
    </ul>
  </section>
}

view FindingLine(finding: Finding) {
  <li>
    <span>"Mass {finding.mass} at {finding.site.name()}"</span>
    match finding.result {
      :exact => <span class="matched">"found exactly"</span>
      :close(site, mass) => <span class="predicted">"you had {mass} at {site.name()}"</span>
      :missed => <span class="missed">"missed"</span>
    }
  </li>
}
