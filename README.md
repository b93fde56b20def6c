# fleet-rates

Compares batches of storage drives by failures per year of service, adjusting for age and hall.
