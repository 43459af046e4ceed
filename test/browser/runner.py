"""Runs a script's tests of the pages, and opens their tabs."""
import os
import sys

from .tab import ENGINE, Tab

tabs = []


def skip_without_engine():
    if not ENGINE:
        with open(os.environ["SKIP_FILE"], "w") as reason:
            reason.write("it needs libduktape, to run JavaScript")
        sys.exit()


def open_tab(caller, path):
    """Returns a tab that has dealt with the event that's sent at once. Its clock is at 0."""
    tab = Tab(caller, path)
    tabs.append(tab)
    tab.catch_up()
    return tab


def run_tests(script_globals, set_up):
    """Calls each function whose name begins with `test_`, after `set_up`, and then closes its tabs."""
    for test in [value for name, value in script_globals.items() if name.startswith("test_")]:
        set_up()
        test()
        print("passed:", test.__name__)
        while tabs:
            tabs.pop().close()
