// What the export's tests share.
import test_tabs { BrowserTab, open_tab }
import ../driving { drop_file, press_all }
import ../fixtures { table_of }

pub const whole_units = "steps of 500 mA by 1 degC (down) and 1 % (across)"
pub const generous_ceiling = table_of("0:100 20:100")

// The sample's map against a ceiling of her own, which ends at 50 °C.
pub fn untested_tab() -> BrowserTab {
  tab = open_tab("/")
  drop_file(tab, "ceiling", table_of("-20:14 -10:300 50:300"))
  press_all(tab, "g ctrl+a")
  tab
}

pub fn passing_tab() -> BrowserTab {
  tab = untested_tab()
  press_all(tab, "ctrl+down t 5 0 enter ctrl+a")
  tab
}

// A CSV's lines, without its corner.
pub fn numbers_in(csv: Str) -> List<Text> {
  (csv.cut(',').1 else "").lines().map(line => Text(line))
}
