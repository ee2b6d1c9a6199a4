// The steps that ledger.stet's claims need. None of this runs.
part of ledger

// How many of the packets that were made are under no heading yet.
spec fn Census.missing(self) -> Int { @made - @waiting - @traveling - @returning - @delivered }
