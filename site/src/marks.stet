// Small signs of where a thread stands.
import ../../src/stage { Stage }

table tone(of: Stage) -> Literal {
  :nothing_left                  => "danger"
  :one_left or :one_species_left => "warning"
  :narrowing                     => "hue-1"
  :identified or :species_only   => "success"
  :unresolved                    => ""
}

pub view StageBadge(of: Stage) { <span class="badge stage {tone(of)}">{of.title}</span> }

pub view CorrectionMark() {
  <p class="status warning">"Written before the record was corrected"</p>
}

// A dot for each candidate, which is filled while it remains.
pub view Pips(left: Int, total: Int) {
  <span class="pips" aria-hidden="true">
    for i in 0..total { <i class.left={i < left}></i> }
  </span>
}
