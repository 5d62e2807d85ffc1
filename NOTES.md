# Notes

## Rules that must always hold
1. **The files still join.** Within a group, equal values get the same stand-in: in every file, in every month, and after any crash.
2. **Two people never become one.** Within a group, different values never share a stand-in.
3. **Nothing real gets through.** A replaced value has the shape of the real one but isn't it, and a column with no declared treatment stops the run.
4. **A customer's dates all move, and stay the same distance apart.**
5. **No output uses a substitution that a crash could lose.**
6. **The developers get a whole set or none of it.**
7. **The substitution table stays private,** and never enters the delivery folder.
