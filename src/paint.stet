// Colors and small drawing helpers that the screens share. The game paints its own background.
// With only 16 colors, a dark and a light shade of one hue come out the same, so keep one of any
// such pair near black.
import extra/tui { Frame, Style }
import ./cast { Shirt }
import ./game { Cup }

// Every screen is drawn at this size, in the middle of the terminal.
pub const columns = 80
pub const rows = 24

pub type Rgb = (u8, u8, u8)

pub const night: Rgb = (18, 20, 26)
pub const chalk: Rgb = (235, 232, 220)
pub const gray: Rgb = (140, 144, 152)
pub const gold: Rgb = (255, 208, 80)
pub const green: Rgb = (120, 220, 120)
pub const red: Rgb = (255, 110, 100)

pub const brick = ink((58, 44, 40), on: (122, 70, 54))

pub table shirt_color(shirt: Shirt) -> Rgb {
  :red    => (255, 120, 110)
  :blue   => (110, 180, 255)
  :yellow => (250, 215, 90)
  :bare   => (185, 235, 160)
}

pub table cup_color(cup: Cup) -> Rgb {
  :gold   => gold
  :silver => (205, 212, 224)
  :bronze => (205, 135, 80)
}

pub fn ink(color: Rgb, on: Rgb = night) -> Style {
  Style { color: :rgb(color.0, color.1, color.2), background: :rgb(on.0, on.1, on.2) }
}

pub fn bold(color: Rgb, on: Rgb = night) -> Style { Style { ..ink(color, on), bold: true } }

// Mixes one part of `tint` into three of `base`.
pub fn tinted(base: Rgb, tint: Rgb) -> Rgb {
  (mix(base.0, tint.0), mix(base.1, tint.1), mix(base.2, tint.2))
}

fn mix(base: u8, tint: u8) -> u8 { u8((3 * Int(base) + tint) / 4) }

pub fn clear(edit frame: Frame) {
  blank = " ".repeat(frame.columns)
  for row in 0..frame.rows { frame.put(0, row, blank, ink(chalk)) }
}

pub fn centered(edit frame: Frame, row: Int, text: Str, style: Style) {
  frame.put((frame.columns - text.char_count()) / 2, row, text, style)
}

// Wraps `text` into `width` columns, starting at this cell.
pub fn paragraph(edit frame: Frame, column: Int, row: Int, width: Size, text: Str, style: Style) {
  for i, line in tui.wrap([tui.Run { text, style }], width) { frame.put_row(column, row + i, line) }
}

// The bottom row, which names each key and what it does.
pub fn key_help(edit frame: Frame, keys: [(Str, Str)]) {
  legend(edit frame, 1, rows - 1, keys.map(((key, action)) => (key, bold(chalk), action)))
}

// A row of symbols, each in its own style and followed by its meaning.
pub fn legend(edit frame: Frame, column: Int, row: Int, entries: [(Str, Style, Str)]) {
  var next_column = column
  for (symbol, style, meaning) in entries {
    frame.put(next_column, row, symbol, style)
    frame.append(" {meaning}   ", ink(gray))
    next_column = frame.write_position().0
  }
}
