// Each of a property's figures. It's read in the same way from the groups' table and from a roll.
import ./rules/property { Figures }
import ./show
import ./typed

pub type Figure = old_value | new_value | old_exemption | new_exemption | last_bill

pub fn Figure.shown(self, figures: Figures) -> Text {
  match self {
    :old_value => show.dollars(figures.before.value)
    :new_value => show.dollars(figures.now.value)
    :old_exemption => show.dollars(figures.before.exemption)
    :new_exemption => show.dollars(figures.now.exemption)
    :last_bill => figures.billed.map(billed => show.money(billed)) else ""
  }
}

pub fn Figure.enter(self, edit figures: Figures, text: Str) {
  match self {
    :old_value => figures.before.value = typed.amount_or_zero(text)
    :new_value => figures.now.value = typed.amount(text)
    :old_exemption => figures.before.exemption = typed.amount_or_zero(text)
    :new_exemption => figures.now.exemption = typed.amount_or_zero(text)
    :last_bill => figures.billed = if text.is_empty() { none } else { typed.amount(text) }
  }
}
