pub fn expect_sendable(notice: Notice) {
  address = smtp.Address.parse("ann@example.com") else panic("that's an address")
  mailing = Mailing { sender: address, site: "http://localhost" }
  for reason in Reason.all { message(mailing, address, notice, reason).validate() }
}
