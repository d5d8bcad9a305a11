import unicode

test "every character is either seen or spelled out, and a letter is left as it is" {
  for code in 0..0x11_0000 {
    c = Char.of(u32(code)) else continue
    if "{c}".is_blank() or c.is_unsafe_to_print() or unicode.is_default_ignorable(c) {
      expect quote("{c}").bytes.all(byte => ' ' <= byte <= '~')
    } else if unicode.is_letter(c) {
      expect quote("{c}") == "\"{c}\""
    }
  }
}
