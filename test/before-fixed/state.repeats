·™ƒC¢}Sóä{æR€VÛ´Ž„ûBÂdþÎæì»õâŽ±