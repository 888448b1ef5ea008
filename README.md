# networks
Linear networks of conductances and sources, reduced to how they behave at their named terminals. SPEC.md describes the package, and NOTES.md has the rules that it keeps.
