endings nd rd ld
syllables pad+ma
