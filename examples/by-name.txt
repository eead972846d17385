H-204 rib-3 apply shellac in ethanol
H-204 rib-3 apply epoxy
H-204 rib-3 wash with ethanol dissolving shellac
H-204 jaw apply "Paraloid B-72" in acetone
H-204 jaw apply "Paraloid B-72" in acetone dissolving "Paraloid B-72"
