name,charge,aliases
Z,0,
W⁺,1,
W⁻,-1,
J/ψ,0,Jpsi J/Psi
Υ(4S),0,
B⁺,1,
B⁰,0,
B̄⁰,0,
B⁻,-1,
Bₛ⁰,0,
D⁺,1,
D⁰,0,
D̄⁰,0,
D⁻,-1,
Dₛ⁺,1,
Dₛ⁻,-1,
Λ_c⁺,1,
Λ,0,
Δ⁺⁺,2,
p,1,proton
p̄,-1,antiproton
n,0,neutron
φ,0,phi(1020)
η,0,
η′,0,
K*⁺,1,K*(892)+
K*⁰,0,K*(892)⁰
K*⁻,-1,K*(892)-
K*₀⁺,1,K*₀(700)+
K*₀⁰,0,K*₀(700)⁰
K*₀⁻,-1,K*₀(700)-
K⁺,1,kaon+
K⁰,0,kaon⁰
K̄⁰,0,
K⁻,-1,kaon-
K⁰_S,0,Kₛ⁰ K-short
K⁰_L,0,Kₗ⁰ K-long
π⁺,1,pion+
π⁰,0,pion⁰
π⁻,-1,pion-
μ⁺,1,muon+
μ⁻,-1,muon-
e⁺,1,positron
e⁻,-1,electron
ν_e,0,
ν̄_e,0,
ν_μ,0,
ν̄_μ,0,
γ,0,photon
