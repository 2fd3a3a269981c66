// The ways to open the page.
import test_tabs { BrowserTab, open_blank_tab }

pub data Phone { tab: BrowserTab, width: Int, height: Int }

pub const phone_sizes: List<(Int, Int)> = [(390, 740), (320, 568)]

// Every frame has to be drawn while a test waits, so fewer of them make it quicker.
pub fn visit(tab: BrowserTab, address: Str) {
  tab.visit(address)
  tab.set_frame_rate(4)
}

// In a fresh browser, this shows the welcome.
pub fn open_page(address: Str = "/") -> BrowserTab {
  tab = open_blank_tab()
  visit(tab, address)
  tab
}

pub fn open_game(address: Str = "/") -> BrowserTab {
  tab = open_page(address)
  begin_if_welcomed(tab)
  tab
}

// A touch screen has taller buttons. With `is_still`, its owner has asked for less motion.
pub fn blank_phone(size: (Int, Int), is_still: Bool = false) -> Phone {
  tab = open_blank_tab()
  tab.add_touch_screen()
  tab.resize(size.0, size.1)
  tab.set_reduced_motion(is_still)
  Phone { tab, width: size.0, height: size.1 }
}

pub fn open_phone(size: (Int, Int), address: Str, is_still: Bool = false) -> Phone {
  phone = blank_phone(size, is_still: is_still)
  visit(phone.tab, address)
  begin(phone.tab)
  phone
}

const welcome_button = "Set your first throat"

pub fn is_welcomed(tab: BrowserTab) -> Bool { tab.is_visible(welcome_button) }

pub fn begin(tab: BrowserTab) { tab.click(welcome_button) }

pub fn begin_if_welcomed(tab: BrowserTab) {
  if is_welcomed(tab) { begin(tab) }
}
