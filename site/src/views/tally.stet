// How many rows get each verdict.
import ../rules/ruling { Ruling }
import ../rules/verdict { Kind }
import ./room { Badge }

pub view Mark(kind: Kind) {
  <svg class="verdict-mark {kind.name}" viewBox="-10 -10 20 20" aria-hidden="true">
    <Badge kind={kind}/>
  </svg>
}

table phrase(kind: Kind) -> Str {
  :helped  => "helped"
  :echo    => "with an echo"
  :nothing => "with nothing"
}

pub view Tally(rulings: [Ruling]) {
  <ul class="tally" aria-label="Verdicts">
    for kind in Kind.all {
      count = rulings.count(it => it.verdict().kind() == kind)
      <li class.none={count == 0}>
        <Mark kind={kind}/><span><b>{count.with_noun("row", "rows")}</b>" {phrase(kind)}"</span>
      </li>
    }
  </ul>
}
