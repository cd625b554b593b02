#!/usr/bin/env python3
"""A large draft is refused for its only group in brackets, which is on its last line."""
from workplace import hire, refusal_of_draft, write_draft

hire(["ann"], groups="managers")
write_draft(25, "Ask [the [managers](url) ([of [1] each\n" * 200_000 + "See [Managers].\n")
assert "line 200106: " in refusal_of_draft()
