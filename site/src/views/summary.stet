// The overall error against its limit, and what it's made of.
import ../rules/breakdown { Breakdown }
import ../rules/entries
import ../rules/units { Nm }
import ../wording
import ../workspace
import ./error_figure { ErrorFigure }
import ./controls { NameField, NumberField }
import ./marks

pub view Summary() {
  live parts = breakdown.of(workspace.budget)

  <section class="summary dark" aria-label="Overall error">
    <div class="inner">
      <Headline total={@parts.total}/>
      <ErrorFigure budget={workspace.budget} parts={@parts}/>
      <Ledger parts={@parts}/>
    </div>
  </section>
}

view Headline(total: Nm) {
  limit = workspace.budget.limit

  <div class="headline">
    <NameField
      class="title"
      aria-label="Budget title"
      name={workspace.budget.title}
      on.rename={workspace.change(it => it.title = copy value)}
    />
    <p class="total">"{total}" <small>" nm"</small></p>
    <p class="verdict" class.over={total > limit} role="status">{wording.verdict(total, limit)}</p>
    <label class="limit">
      "Limit"
      <span class="input">
        <NumberField
          subject="Limit"
          inputmode="decimal"
          aria-label="Limit"
          number={limit}
          bounds={entries.amounts}
          on.enter={workspace.change(it => it.limit = value)}
        />
        <span>"nm"</span>
      </span>
    </label>
  </div>
}

view Ledger(parts: Breakdown) {
  <dl class="ledger">
    for i, leg in parts.legs key i {
      if leg.length == 0 and leg.source is :shared(_, _) { continue }
      <div class="leg">
        <dt>
          <span
            class="swatch"
            style.color={marks.source_color(workspace.budget, leg.source)}
          ></span>
          {wording.source(workspace.budget, leg.source)}
        </dt>
        <dd>{wording.directed(leg.source, leg.length)}</dd>
      </div>
    }
    <div class="subtotal"><dt>"Root sum of squares"</dt><dd>"{parts.independent}"</dd></div>
    <div>
      <dt><span class="swatch" style.color="var(--fixed)"></span>"Fixed, added on"</dt>
      <dd>"{parts.fixed}"</dd>
    </div>
    <div class="subtotal"><dt>"Overall error"</dt><dd>"{parts.total}"</dd></div>
  </dl>
}
