#!/usr/bin/env python3
"""Downloads the spreadsheet of 300 promises with two years of check-ins and the longest wording allowed."""
import os
import tempfile

from built_server import running, spreadsheet
from weekdays import add_owner, add_weekday_promises


def spreadsheet_with(wording):
    os.environ.update(SMTP="log", DATA=tempfile.mkdtemp(dir="."))
    with running():
        add_weekday_promises({"Ann": add_owner("Ann")}, count=300, weeks=104, wording=wording)
        return spreadsheet()


sheet = spreadsheet_with("\U0001f600" * 4000)
assert len(sheet.splitlines()) == 1 + 62_400
assert sheet == spreadsheet_with("")
