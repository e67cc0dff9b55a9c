package main

func Example() {
	main()
	// Output:
	// Sato has a pass for the Main line from Aoba to Daigo.
	//   C-1: pay ¥190 of ¥320
	//     Daigo to Ebisu on East Rail isn't covered
	//   C-2: pay ¥0 of ¥320
	//   C-3: pay ¥180 of ¥180
	//     Daigo to Biwa on Metro isn't covered
	// Sato asks how to get from Aoba to Fuji.
	//   ¥180 by Main from Aoba to Biwa, then Subway from Biwa to Fuji
	//   ¥180 by Main from Aoba to Daigo, then Subway from Daigo to Fuji
	// The clerk audits Sato's claims for May and June.
	//   C-3: ¥180, against ¥0 by Main from Daigo to Biwa
	// The pass turns out to have been handed back on May 31.
	//   C-2 (Sato): was ¥0, now ¥320
	// Metro turns out to have raised its fare on June 1.
	//   C-3 (Sato): was ¥180, now ¥200
}
