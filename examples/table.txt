# Does the solvent dissolve the resin? This is only an illustration: use your own lab's answers.
resin            acetone  ethanol  water
"Paraloid B-72"  yes      yes      no
"Butvar B-98"    no       yes      no
epoxy            no       no       no
shellac          ?        yes      no
