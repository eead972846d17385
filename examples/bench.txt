H-204 "left femur" register
H-204 "left femur" apply shellac in ethanol
H-204 "left femur" apply "Paraloid B-72"
H-204 "left femur" apply epoxy
H-204 rib-3 register
H-204 rib-3 apply "Butvar B-98" in ethanol
H-204 rib-3 apply "Paraloid B-72" in acetone
