# One decay on each line, after an optional label and a colon.
Abe: D± → K∓π±π±
Bauer: D+ -> pi+ K- pi+
Chen: $B^0 \to K^{*0} \gamma$
Diaz: B⁰ → photon K*⁰
Eze: B⁰ → K*₀⁰ γ
Fox: B0 -> K*0 gamma
Gupta: J/psi -> mu mu
Haas: Lambda -> proton pi plus
