pub fn expect_sendable(notice: Notice, reporter_has_left: Bool) {
  address = smtp.Address.parse("ann@example.com") else panic("that's an address")
  mailing = Mailing { sender: address, site: "http://localhost" }
  message(mailing, address, notice, reporter_has_left).validate()
}
