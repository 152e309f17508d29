"""Runs a script's checks."""


def run_checks(*checks):
    """Names each check before it runs, so that the last name printed is the one that failed."""
    for check in checks:
        print(check.__name__, flush=True)
        check()
