// The figures that apply to the whole city.
import ../desk
import ../editing
import ../entries { Setting }
import ../rules/budget { Precision, Unit }
import ../rules/amounts { collected }
import ../show
import ./field { Field }

pub view Settings() {
  last_revenue = collected(desk.report.last_levy, desk.budget.collection)

  <aside aria-label="The budget">
    <h2>"The budget"</h2>
    <SettingField setting={:city}/>
    <SettingField
      setting={:target}
      hint="Last year’s levy would bring in {show.dollars(last_revenue)}."
    />
    <SettingField setting={:collection} hint="The share of the levy that gets paid."/>
    <SettingField
      setting={:last_rate}
      hint="Dollars {desk.budget.precision.unit.label} of taxable value."
    />
    <SettingField
      setting={:ceiling}
      hint="The legal ceiling, in dollars {desk.budget.precision.unit.label}."
      placeholder="None"
    />
    <SettingField setting={:minimum} hint="It never breaks a cap." placeholder="None"/>
    <PrecisionFields precision={desk.budget.precision}/>
    <a class="button screen-only" href="#groups">"Edit the groups"</a>
    <Contents/>
  </aside>
}

view SettingField(setting: Setting, hint: Str = "", placeholder: Text? = none) {
  <label>
    {setting.label}
    <Field entry={:setting(setting)} label={setting.label} placeholder={placeholder}/>
    if not hint.is_empty() { <small>{hint}</small> }
  </label>
}

view PrecisionFields(precision: Precision) {
  <div class="pair">
    <label>
      "Quote rates"
      <select
        class="screen-only"
        value={precision.unit}
        on.change={editing.set_precision(Precision { ..precision, unit: value })}
      >
        for unit in Unit.all { <option value={unit.name}>{unit.label}</option> }
      </select>
      <b class="printed">{precision.unit.label}</b>
    </label>
    <label>
      "Decimals"
      <select
        class="screen-only"
        value={precision.places}
        on.change={editing.set_precision(Precision { ..precision, places: value })}
      >
        for places in 0..=6 { <option value="{places}">"{places}"</option> }
      </select>
      <b class="printed">"{precision.places}"</b>
    </label>
  </div>
}

// This stays in view beside the groups, where the answer itself has scrolled away.
view Contents() {
  answer = desk.report.answer

  <nav aria-label="Contents">
    <a class="current-rate" href="#answer">
      "The rate" <b>{show.rate(answer.rate, desk.budget.precision)}</b>
      if answer.shortfall > 0 {
        <span class="rise">"{show.dollars(answer.shortfall)} short"</span>
      }
    </a>
    if not desk.report.lines.is_empty() {
      <a href="#climb">"As the rate climbs"</a>
      <a href="#bills">"Sample bills"</a>
      if desk.budget.base.has_parcels() { <a href="#finder">"A parcel’s bill"</a> }
      <a href="#burden">"Who carries the change"</a>
    }
  </nav>
}
