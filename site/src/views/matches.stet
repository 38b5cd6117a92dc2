// How each of a poster's colors compares with the one that was asked for.
import ../rules/color { in_points }
import ../rules/poster { Match, Poster, Verdict }
import ./swatches { Swatch }
import ./wording { describe }

pub view Matches(poster: Poster) {
  <ul class="bare matches" aria-label="Colors asked for and printed">
    for at, pair in poster.matches key at {
      <li class.missed={pair.gap() > poster.job.tolerance} data-tip={explain(pair)}>
        <span class="pair" role="img" aria-label={explain(pair)}>
          <Swatch class="half wanted" color={pair.wanted}/>
          <Swatch class="half printed" color={pair.printed.color}/>
        </span>
        <span class="gap">{in_points(pair.gap())}</span>
      </li>
    }
  </ul>
}

fn explain(pair: Match) -> Text {
  "{describe(pair.printed)} (right) is {in_points(pair.gap())} from the color asked for (left)"
}

pub view Stamp(verdict: Verdict, ...span) {
  <span class="stamp stamp-{verdict.name}" ...>{verdict.label}</span>
}
