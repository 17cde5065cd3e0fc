// What a Telnet client sends. The numbers come from the RFCs, and not from the library.

const iac: u8 = 255
const echo: u8 = 1
const terminal_type: u8 = 24
const window: u8 = 31

pub const will_window_size: List<u8> = [iac, 251, window]
pub const will_terminal_type: List<u8> = [iac, 251, terminal_type]
pub const do_echo: List<u8> = [iac, 253, echo]
pub const dont_echo: List<u8> = [iac, 254, echo]
pub const erase_line: List<u8> = [iac, 248]

pub fn subnegotiation(payload: [u8]) -> List<u8> {
  concat([[iac, 250], payload.replace([iac], [iac, iac]), [iac, 240]])
}

pub fn window_size(width: u16, height: u16) -> List<u8> {
  subnegotiation(concat([[window], width.be_bytes(), height.be_bytes()]))
}

pub fn terminal_name(name: Str) -> List<u8> { subnegotiation(concat([[terminal_type, 0], name])) }

// Agrees to name the terminal, and names it.
pub fn terminal(name: Str) -> List<u8> { will_terminal_type + terminal_name(name) }
