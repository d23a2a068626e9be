"""Fills the server to its limits, for test/largest.py and slow/overdue_board.py."""
import datetime, time
from concurrent.futures import ThreadPoolExecutor
from board import log_in

MAX_PENDING, MAX_AGENCIES = 10_000, 5_000
TODAY = datetime.date.today()


def days_from_today(days):
    return str(TODAY + datetime.timedelta(days=days))


class FullBoard:
    """The most agencies, and the most pending requests. All of those are with one agency, and have the
    slowest countdown: the most days to count, among the most holidays."""

    def __init__(self):
        self.chief = log_in("chief")
        self.agency = {"name": "n" * 200, "time_zone": "America/New_York", "closes_at": "17:00",
                       "days_to_answer": 1000, "holidays": [days_from_today(3 * i - 1500) for i in range(1000)]}
        self.agency_id = self.chief.call("POST", "/api/agencies", self.agency, 201)["id"]
        self.request = {"agency_id": self.agency_id, "subject": "s" * 500, "method": "mail",
                        "delivered_at": f"{days_from_today(-60)}T18:00"}
        with ThreadPoolExecutor(16) as pool:
            self.ids = list(pool.map(self._add_request, range(MAX_PENDING)))
            list(pool.map(self._add_agency, range(MAX_AGENCIES - 1)))

    def _add_request(self, _):
        id = self.chief.call("POST", "/api/requests", self.request, 201)["request"]["id"]
        for days in (1000, 500):
            self.chief.text("POST", f"/api/requests/{id}/extend", {"days": days, "note": "x" * 1000})
        return id

    def _add_agency(self, i):
        self.chief.text("POST", "/api/agencies", dict(self.agency, name=f"{i:0200}"), 201)

    def timed(self, method, path, body=None):
        began = time.monotonic()
        text = self.chief.text(method, path, body)
        print(f"{method} {path[:20]}: {time.monotonic() - began:.2f} s, {len(text):,} characters")
        return text

    def edit_agency(self, **changes):
        self.timed("PUT", f"/api/agencies/{self.agency_id}", dict(self.agency, **changes))

    def give_more_days(self):
        """The agency's first edit: a week of holidays in the past, which gives every request more days."""
        self.agency["holidays"][:7] = [days_from_today(-10 - i) for i in range(7)]
        self.edit_agency(version=1, record_extensions=True)

    def correct_terms(self):
        """Its second edit, which corrects every request's terms and takes a few days away."""
        self.edit_agency(closes_at="19:00", days_to_answer=998, version=2, correct_pending=True)
