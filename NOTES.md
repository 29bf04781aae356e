# Notes

## Open questions about the spec
- **Where does the first trusted key come from?** RFC 5011 starts from a key that an operator
  configured, but the spec says that a key is trusted only after a hold-down, with no exception. So
  the first keys wait too. Until one is trusted, the program raises its alarm and leaves the
  operator's own anchor file alone.
- **Who checks the signatures?** An observation has none, so the program can't. The resolver has to
  drop only key sets that it validated, with a revoke bit only on a key that signed the set itself.
  For the same reason, a wait isn't restarted when the key that vouched for it is revoked (RFC 5011,
  section 2.2). Whoever can write to the folder decides what's trusted.
- **What if the last trusted key is revoked?** The spec forbids an anchor file with no trusted key,
  so the old file stays, and it still lists the revoked key. The alarm repeats until a new key is
  trusted. Someone has to act on it.

## Rules that must always hold
1. A key is trusted only after it was in every observation for a full hold-down, with no gap longer
   than the query interval. A gap restarts its wait.
2. A revoked key is never trusted again, even if it comes back without the bit.
3. A trusted key stays trusted until it's revoked, even while it's missing.
4. The anchor file is replaced only after the state that justifies it is saved.
5. An anchor file with no trusted key is never written. An alarm is raised instead.
6. A restart or a crash loses no observation, and every hold-down resumes where it left off.
7. A key's tag is the standard checksum, and its revoke bit is read apart from its other flags.
