// How amounts, times and stages are written on every screen.
import locale
import ../../share/record { Stage }
import ../../share/terms { Money, currency }

pub fn money(amount: Money) -> Text { locale.money(amount, currency) }

pub table stage_label(stage: Stage) -> Str {
  :collecting => "Taking accounts"
  :ruling     => "With the officer"
  :decided    => "Decided"
  :dismissed  => "Dismissed"
}

pub view StageBadge(stage: Stage) {
  <span
    class="badge"
    class.primary={stage is :collecting}
    class.warning={stage is :ruling}
    class.success={stage is :decided}
  >
    {stage_label(stage)}
  </span>
}
