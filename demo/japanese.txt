Akita
Aomori
Asahikawa
Atami
Beppu
Chiba
Fukuoka
Fukushima
Hakodate
Hamamatsu
Himeji
Hirosaki
Hiroshima
Ichikawa
Kagoshima
Kamakura
Kanazawa
Kawasaki
Kitami
Kobe
Kumamoto
Kurashiki
Kushiro
Machida
Matsumoto
Matsuyama
Miyazaki
Morioka
Nagano
Nagasaki
Nagoya
Nara
Niigata
Numazu
Odawara
Okayama
Okazaki
Osaka
Otaru
Sakata
Sapporo
Sendai
Shizuoka
Takamatsu
Takayama
Tokushima
Toyama
Wakayama
Yamagata
Yokohama
