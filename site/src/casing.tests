expect in_case("Nød-ØVELSE på H2S", :lower) == "nød-øvelse på h2s"
expect in_case("Nød-øvelse på h2s", :upper) == "NØD-ØVELSE PÅ H2S"

// The other case of each of these has another size, or is two letters.
expect in_case("İẞ", :lower) == "İẞ" and in_case("ıſß", :upper) == "ıſß"
