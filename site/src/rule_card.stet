// The rules in force, which are always on show beside the question.
import ./clock
import ./rules { Rules, invented }

pub view RuleCard(rules: Rules) {
  <dl class="rule-card">
    for limit in rules.limits() {
      most = rules.allowance(limit) else continue
      <Tile
        title={limit.title}
        figure={clock.length(most)}
        detail={limit.counts}
        is_invented={invented.allowance(limit) == most}
      />
    }
    <Tile
      title="Break"
      figure={clock.length(rules.full_break)}
      detail="or more, in one pause"
      is_invented={not rules.differs(invented, :full_break)}
      is_break
    />
    if rules.split is some(split) {
      <Tile
        title="Split break"
        figure="{split.first} + {split.second} min"
        detail="or more, as two pauses in order"
        is_invented={not rules.differs(invented, :split)}
        is_break
      />
    }
  </dl>
}

view Tile(title: Str, figure: Str, detail: Str, is_invented: Bool, is_break: Bool = false) {
  <div class.relief={is_break}>
    <dt>{title}</dt>
    <dd class="figure">{figure}</dd>
    <dd class="origin" class.edited={not is_invented}>
      if is_invented { "invented" } else { "edited" }
    </dd>
    <dd class="detail">{detail}</dd>
  </div>
}
