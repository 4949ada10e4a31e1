Vendo bicicleta de montaña Orbea, ruedas de 29, talla M.
Cuadro de aluminio, frenos de disco y luz trasera. Sin golpes.
No es eléctrica. No incluye casco ni candado.
Precio: 180 €, no negociable.
