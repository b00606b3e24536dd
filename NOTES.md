# Notes

## Open questions about the spec
- **Are there checks that aren't required?** The spec has "optional check commands" and "a required check". We read that as: a chore needn't have checks, but each one that it has is required.
- **Is "most overdue" measured in time, or in periods?** We use time, so a weekly chore that's two days late goes before a daily one that's one day late.
- **Does "growing less picky" mean a gradual change?** We take the one step that the spec names: the load limit holds in full until the grace time has passed, and then not at all.

## Rules that must always hold
1. A chore never starts unless all of its checks have just passed, however late it is.
2. However many periods I missed, a chore catches up with one run, and then waits a whole period.
3. Only a successful run resets a chore's age.
4. A chore waits for low load during its grace time, and no longer.
5. Chores run one at a time, the most overdue first, and one that can't start doesn't hold up the rest.
6. Once I'm told that a chore was added or removed, no crash or power cut undoes that.
7. No other user can add, remove or see my chores.
