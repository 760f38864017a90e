# Texts for the tests
The tests take these as real input. Don't edit them, since that would change what's tested.

- opticks.txt is the start of Isaac Newton's *Opticks*, in the edition of 1730, which is in the
  public domain. It was transcribed by the Distributed Proofreaders, and runs from the first book to
  the third part of the second.
- code.txt is an old copy of one of this package's tests. It's here for its indentation and its long
  repeats, which prose lacks, and nothing builds it.
