«·Gκy¦ÒαP–V=dx€7z–Μισ[°&ί ›¶ΥΕ‡