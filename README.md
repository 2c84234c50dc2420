# packlist

A full-screen terminal program that checks a shipment's cartons against its invoice.
